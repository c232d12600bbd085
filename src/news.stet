// What has happened in the wood that the player should hear about.

// Trees are given by name.
pub type Event =
  | won_favor(Text)
  | lost_favor(Text)
  | starving(Text)
  | starved(Text)
  | blown_down(Text)
  | died_back
  | bitten
  | bitten_at_root(Text)  // where the thread was joined

pub data News { week: Size, event: Event }

// News of the week that has just ended is 0 weeks old.
pub fn News.age(self, week: Size) -> Int { week - 1 - @week }

pub fn News.is_death(self) -> Bool { @event is :starved(_) | :blown_down(_) }
