import ../state/store

// A box that covers some quarter hours of a row in the week's grid.
pub view TimeSpan(from: Int, to: Int, children: view(), ...div) {
  live percent_each = 100.0 / F64(store.frame.to - store.frame.from)

  <div
    style.position="absolute"
    style.left="{F64(from - store.frame.from) * @percent_each}%"
    style.width="{F64(to - from) * @percent_each}%"
    ...
  >
    children()
  </div>
}
