// What to do about a damaged page, and what that means for each task. Nothing here changes state.

pub type Damage = weakening | destroyed

// What a frame held when its damage was found.
pub type Contents =
  | retired
  | unused
  | clean_file     // A file's page, with a sound copy on disk.
  | dirty_file     // A file's page, with changes that aren't on disk yet.
  | unbacked_file  // A file's page, whose copy on disk has gone bad.
  | anonymous      // A task's own memory, which it may share with its forks.
  | kernel

pub table Decision | retires_frame: Bool | meaning: Str {
  ignore           | false               | "ignored"
  retire           | true                | "retired"
  reload           | true                | "reloaded from disk"
  drop             | true                | "dropped, to be reloaded on the next touch"
  migrate          | true                | "copied away"
  watch            | false               | "left in place, to be retired once it's freed"
  signal           | true                | "data lost"
  halt             | true                | "machine halted"
  save             | true                | "saved to disk and dropped"
}

pub table decide(damage: Damage, contents: Contents) -> Decision {
  _          | :retired    => :ignore
  _          | :unused     => :retire
  :weakening | :kernel     => :watch
  :weakening | _           => :migrate
  :destroyed | :clean_file => :reload
  :destroyed | :dirty_file or :unbacked_file or :anonymous => :signal
  :destroyed | :kernel     => :halt
}

// Takes the place of a reload or a migration when there's no frame to move the page to.
pub table decide_without_room(contents: Contents) -> Decision {
  :clean_file                   => :drop
  :dirty_file or :unbacked_file => :save
  else                          => :watch
}

// Whether the kernel can end up at this decision, with or without room.
spec fn may_decide(damage: Damage, contents: Contents, decision: Decision) -> Bool {
  decision == decide(damage, contents)
    or (decide(damage, contents) is :reload | :migrate
      and decision == decide_without_room(contents))
}

// The harms that no decision may do, whatever the tables above come to say.
pub proof fn decisions_do_no_needless_harm(damage: Damage, contents: Contents, decision: Decision) {
  require may_decide(damage, contents, decision)

  // Nobody suffers for a page that can still be read, from memory or from disk.
  claim if damage is :weakening or contents is :clean_file | :unused | :retired {
    decision is not :signal | :halt
  }

  // A destroyed page is never copied or left in service.
  claim if damage is :destroyed and contents is not :retired {
    decision.retires_frame and decision is not :migrate | :save
  }

  // The disk is only trusted when its copy is sound, and no data is thrown away unannounced.
  claim if decision is :reload | :drop { contents is :clean_file }
  claim if decision is :retire | :ignore { contents is :unused | :retired }

  // Only a file's page goes to disk, and no file's page stays in a weak frame.
  claim if decision is :save { contents is :dirty_file | :unbacked_file }
  claim if decision is :watch { contents is :anonymous | :kernel }

  claim (decision is :halt) == (damage is :destroyed and contents is :kernel)
}

pub type Timing = immediate | on_touch

// When a task wants to hear that a page of its own is lost, and whether it outlives the news.
pub data Policy { timing: Timing = :on_touch, catches_signal: Bool = false }

pub type Harm =
  | deferred  // It lost the page, and gets no signal unless it touches it.
  | warned    // It caught the signal.
  | ended
  | halted  // It stopped with the machine.

pub fn Policy.harm_at_loss(self) -> Harm {
  claim (result is :deferred) == (@timing is :on_touch)
  claim (result is :ended) == (@timing is :immediate and not @catches_signal)

  if @timing is :immediate { @harm_of_signal() } else { :deferred }
}

pub fn Policy.harm_of_signal(self) -> Harm {
  if @catches_signal { :warned } else { :ended }
}
