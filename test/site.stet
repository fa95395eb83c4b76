// An afternoon as a player has it. The yard is private, so whoever plays through this can't peek.
import /src/afternoon { Action, Afternoon, Report }
import /src/grid { Direction, Spot }
import /src/job { Job }
import /src/monitor
import /src/sight { Sight }

pub type Site { day: Afternoon }

pub fn Site.new(take chosen: Job) -> Site { Site { day: Afternoon.new(chosen) } }

pub fn Site.act(edit self, action: Action) -> Report { @day.act(action) }

pub fn Site.look(self) -> Sight { sight.look(@day) }

pub fn Site.is_flooding(self) -> Bool { @day.is_flooding() }

// The cover that the camera went down.
pub fn Site.cover(self) -> Spot { @day.probe.entry() }

// This only shows at the cover.
pub fn Site.heading(self) -> Direction? { monitor.readings(@day.probe).heading }

pub fn Site.is_fixed(self) -> Bool { @day.stage is :fixed }

pub fn Site.elapsed(self) -> Duration { @day.elapsed }
