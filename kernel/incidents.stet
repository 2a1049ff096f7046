// The record of each damaged page that the kernel has found.
part of hwpoison

// An incident's position in `Kernel.incidents`.
pub type IncidentId = distinct Int

// How the kernel came to know of the damage.
pub type Discovery = report | scrub | touch(TaskId) | sync | allocation | release | write_back

Discovery is Shown {
  fn text(self) -> Text {
    match self {
      :report => "reported"
      :scrub => "found by a scrub"
      :touch(task) => "found by task {task}"
      :sync => "found by a sync"
      :allocation => "found on allocation"
      :release => "found on release"
      :write_back => "found by a write-back"
    }
  }
}

pub data Incident {
  id: IncidentId,
  frame: Frame,
  damage: Damage,
  discovery: Discovery,
  contents: Contents,
  file_page: FilePage?,
  decision: Decision,

  // How many page table entries recovery took off the frame. It looks at no others.
  mappings: Size = 0,

  // The tasks that suffered. This is kept up to date as tasks go on to touch the lost page.
  victims: Map<TaskId, Harm> = Map(),
}

Incident is Shown {
  fn text(self) -> Text {
    var line = "#{@id} frame {@frame} ({@contents.name}"
    if @file_page is some(page) { line.add(", file {page.file} page {page.index}") }
    line.add(") {@damage.name}")
    if @discovery is not :report { line.add(", {@discovery}") }
    line.add(": {@decision.meaning}")
    for task, harm in @victims { line.add("; task {task} {harm.name}") }
    line
  }
}

pub fn Kernel.incident(self, id: IncidentId) -> read Incident? { @incidents.get(Int(id)) }

// Starts a record, with the decision that the policy gives.
fn Kernel.record(edit self, frame: Frame, contents: Contents, discovery: Discovery) -> IncidentId {
  id = IncidentId(@incidents.size)
  damage: Damage = if @ram.is_broken(frame) { :destroyed } else { :weakening }
  decision = policy.decide(damage, contents)
  file_page = if @owners[Int(frame)] is :file(page) { some(page) } else { none }
  @incidents.push(Incident { id, frame, damage, discovery, contents, file_page, decision })
  id
}
