test "what's decided for a destroyed page" {
  expect decide(:destroyed, :clean_file) == :reload
  expect decide(:destroyed, each(Contents.dirty_file, :unbacked_file, :anonymous)) == :signal
  expect decide(:destroyed, :kernel) == :halt
}

test "a weakening page is copied away, unless it's the kernel's" {
  movable = each(Contents.clean_file, :dirty_file, :unbacked_file, :anonymous)
  expect decide(:weakening, movable) == :migrate
  expect decide(:weakening, :kernel) == :watch
}

expect Policy {}.harm_at_loss() == :deferred and Policy {}.harm_of_signal() == :ended
expect Policy { timing: :immediate }.harm_at_loss() == :ended
expect Policy { timing: :immediate, catches_signal: true }.harm_at_loss() == :warned
