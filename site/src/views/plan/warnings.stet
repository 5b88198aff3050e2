// What the proctor should know before she trusts the plan.
