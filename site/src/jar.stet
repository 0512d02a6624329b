// What a member has left, drawn as a jar of honey. Everyone's jar holds the same, so that they can
// be compared. The striped layer on top is what they'd pay for the request on the floor.
pub view Jar(holds: Int, left: Int, paying: Int = 0) {
  <div class="jar" aria-hidden="true">
    <div class="glass">
      <div class="paying" style.height="{percent(paying, holds)}%"></div>
      <div class="keeping" style.height="{percent(left - paying, holds)}%"></div>
    </div>
  </div>
}

pub fn percent(part: Int, whole: Int) -> F64 {
  if whole == 0 { 0.0 } else { F64(part * 1000 / whole) / 10.0 }
}
