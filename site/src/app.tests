// The other page tests are in tests/, by subject.
import test_tabs { open_tab }

with test_tabs

test "nothing that's pressed at random breaks the page" {
  set_time_limit(120s)
  open_tab("/?cave=3").run_random_steps(80)
}
