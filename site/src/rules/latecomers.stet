// Pupils who weren't there while an outage lasted.
