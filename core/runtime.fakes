import ./scheduler { age_vacant_slots, audit_scheduler }

// Checks the runtime's whole state, as scheduler.fakes describes.
pub fn audit(runtime: Runtime) { audit_scheduler(runtime.scheduler, runtime.frames) }

pub fn age_runtime(edit runtime: Runtime, generation: u32) {
  age_vacant_slots(edit runtime.scheduler, generation)
}
