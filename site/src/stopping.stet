// Never returns. A task's `on_exit` runs as soon as the task ends, so a task that ends with this
// puts that off until it's stopped: when its view goes, it's restarted, or its `run while` turns
// false.
pub fn until_stopped() { await until false }
