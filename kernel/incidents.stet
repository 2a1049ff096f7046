// The record of each damaged page that the kernel has found.
part of hwpoison

// An incident's position in `Kernel.incidents`.
pub type IncidentId = distinct Int

pub data Incident {
  id: IncidentId,
  frame: Frame,
  damage: Damage,
  contents: Contents,
  decision: Decision,

  // How many page table entries pointed at the frame. Recovery visits these and no others.
  mappings: Size = 0,

  // The tasks that suffered. This is kept up to date as tasks go on to touch the lost page.
  victims: Map<TaskId, Harm> = Map(),
}

Incident is Shown {
  fn text(self) -> Text {
    var line = "#{@id} frame {@frame} ({@contents.name}) {@damage.name}: {@decision.meaning}"
    for task, harm in @victims { line.add("; task {task} {harm.name}") }
    line
  }
}

pub fn Kernel.incident(self, id: IncidentId) -> read Incident? { @incidents.get(Int(id)) }

// Starts a record, with the decision that the policy gives.
fn Kernel.record(edit self, frame: Frame, contents: Contents) -> IncidentId {
  id = IncidentId(@incidents.size)
  damage: Damage = if @ram.is_broken(frame) { :destroyed } else { :weakening }
  decision = policy.decide(damage, contents)
  @incidents.push(Incident { id, frame, damage, contents, decision })
  id
}
