# slots

A library, called from Rust, that negotiates takeoff and landing slots with a slot coordinator.
