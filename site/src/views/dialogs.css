.policy { width: min(38rem, 100% - 1.5rem) }
ol { margin: 0 0 1rem; padding-left: 1.3rem }
li { margin: 0.3rem 0; line-height: 1.35 }
form { max-width: none }
form footer { margin-top: 0; padding-top: 0; border: 0 }

.setting { display: flex; align-items: center; justify-content: space-between; gap: 1rem }
.setting input[inputmode] { width: 4.5rem }

/* Pressing Done takes the entry, which can add a line and move the button before it's let go. */
form footer button:active::after { content: ""; position: absolute; inset: -10rem -1rem }
form footer button { position: relative }
