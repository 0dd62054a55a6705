// A computer that can sleep: its clock moves on while the page does nothing.
import test_tabs { wait }
import ./today { WallClock }

pub port Lid {
  close_for(time: Duration)
}

pub shared type Laptop { pub slept: Duration = 0s }

pub Laptop is WallClock {
  fn now(self) -> Moment { Clock.now() + @slept }
}

pub Laptop is Lid {
  fn close_for(edit self, time: Duration) { @slept += time }
}

// The page looks at the clock every second, so this is far quicker than waiting that long.
pub fn come_back_after(time: Duration) {
  Lid.close_for(time)
  wait(2s)
}
