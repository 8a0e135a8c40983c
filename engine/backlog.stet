// The changes that have been accepted, and haven't landed yet.

import ./world { Change, World }

pub type Backlog {
  pub readonly waiting: Deque<Change> = Deque(),
  pub readonly landed: Int = 0,

  // The last cell that each place has been given, since there was last no change waiting.
  pub readonly planned: Change = Map(),
}

pub fn Backlog.new() -> Backlog { Backlog {} }

pub fn Backlog.is_empty(self) -> Bool { @waiting.is_empty() }

// Returns the change's number.
pub fn Backlog.accept(edit self, take change: Change) -> Int {
  for place, cell in change { @planned[place] = cell }
  @waiting.push_back(change)
  @landed + @waiting.size
}

pub fn Backlog.land_oldest(edit self, edit world: World) {
  change = @waiting.pop_front() else panic("a change is waiting")
  world.apply(change)
  @landed += 1
  if @is_empty() { @planned = Map() }
}

pub fn Backlog.land_all(edit self, edit world: World) {
  while not @is_empty() { @land_oldest(edit world) }
}
