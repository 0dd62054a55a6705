// A computer that can sleep: its clock moves on while the page does nothing.
import ./today { WallClock }

pub port Lid { close_for(time: Duration) }

pub shared type Laptop { pub slept: Duration = 0s }

pub Laptop is WallClock {
  fn now(self) -> Moment { Clock.now() + @slept }
}

pub Laptop is Lid {
  fn close_for(edit self, time: Duration) { @slept += time }
}
