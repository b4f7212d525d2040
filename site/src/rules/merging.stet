// Another tab may change what a form shows while it's open. So a form saves only the fields that
// differ from those that it `opened` with.

// What she typed is saved, and what she didn't touch is never put back to what it used to be.
pub spec fn keeps_both<T: Equal>(opened: T, typed: T, current: T, saved: T) -> Bool {
  (saved == typed or typed == opened) and (saved == current or typed != opened)
}

pub fn newer<T: Equal + Copy>(opened: T, typed: T, current: T) -> T {
  if typed == opened { current } else { typed }
}
