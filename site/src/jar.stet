// A member's share, drawn as a jar of honey. A full jar is a whole share, and the striped layer on
// top is what they'd pay for the request on the floor.
pub view Jar(share: Int, left: Int, paying: Int = 0) {
  <div class="jar" aria-hidden="true">
    <div class="glass">
      <div class="paying" style.height="{percent(paying, share)}%"></div>
      <div class="keeping" style.height="{percent(left - paying, share)}%"></div>
    </div>
  </div>
}

pub fn percent(part: Int, whole: Int) -> F64 {
  if whole == 0 { 0.0 } else { F64(part * 1000 / whole) / 10.0 }
}
