import ../rules/trail { Place, Stretch }
import ./words { metres }

const groups: List<(Stretch, Text)> = [
  (:approach, "The walk in"),
  (:upper_valley, "The upper valley"),
  (:far_side, "Beyond the pass"),
  (:foothills, "The lower loop"),
]

// What a select needs to choose a lodge, or none.
pub view LodgeOptions(leaving_out: Place? = none) {
  <option value="">"Choose a lodge"</option>
  for (stretch, title) in groups key title {
    <optgroup label={title}>
      for lodge in Place.all if lodge.stretch == stretch and lodge != leaving_out {
        <option value={lodge.name}>"{lodge.title}, {metres(lodge.height)}"</option>
      }
    </optgroup>
  }
}
