import ./scheduler { audit_scheduler }

// Checks the runtime's whole state, as scheduler.fakes describes.
pub fn audit(runtime: Runtime) { audit_scheduler(runtime.scheduler, runtime.frames) }
