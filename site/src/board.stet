// A fish on a measuring board, drawn to scale against its species' minimum and trophy lengths.
import ../../share/lengths { Length, number_text }
import ../../src/rows { SpeciesDetails }
import ./fish_art { FishArt }

// With no `length`, the board is empty.
pub view Board(species: SpeciesDetails, length: Length?, ...div) {
  // A trophy comes to the same place on every board, unless the fish is too long for that.
  live span = max(species.sizes.trophy.units * 4 / 3, length?.units else 0)

  fn percent(part: Length) -> Int { part.units * 100 / @span }

  <div class="board" aria-hidden="true" ...>
    if length is some(measured) {
      <div class="on-board" style.width="{percent(measured)}%">
        <FishArt shape={species.shape}/>
      </div>
    }
    <div class="tape">
      <span class="too-short" style.width="{percent(species.sizes.minimum)}%">
        "min {number_text(species.sizes.minimum)}"
      </span>
      <span class="trophy-mark" style.left="{percent(species.sizes.trophy)}%">
        {number_text(species.sizes.trophy)}
      </span>
    </div>
  </div>
}
