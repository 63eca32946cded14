// The command comes once there's a cluster for it to drive.
fn main() {}
