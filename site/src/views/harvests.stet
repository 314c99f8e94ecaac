// Each household's harvest in the open year, against its agreed share.
import ../desk
import ../rules/land { HouseholdId }
import ../rules/shares
import ../words

data Tile { key id: HouseholdId, name: Text, harvest: Int, share: Int }

fn Tile.is_short(self) -> Bool { @harvest < @share }

// The style sheet folds them to two rows, and shows the button only if there are more.
pub view Harvests() {
  var is_unfolded = false
  live tiles = desk.village.households
    .map((id, it) => Tile {
      id,
      name: it.name,
      harvest: shares.harvest(desk.village, id, desk.year),
      share: it.share,
    })
    .sorted_by(tile => not tile.is_short())

  <div class="harvest-tiles">
    <ul
      class="harvests"
      class.folded={not @is_unfolded}
      aria-label="Each household's harvest and share"
    >
      for tile in @tiles {
        <li class.short={tile.is_short()}>
          <strong>{tile.name}</strong>
          <span>"{words.number(tile.harvest)} ha, share {words.number(tile.share)}"</span>
          <progress
            aria-hidden="true"
            value={min(tile.harvest, tile.share)}
            max={tile.share}
          ></progress>
        </li>
      }
    </ul>
    <button
      class="link unfold"
      aria-expanded={@is_unfolded}
      on.click={@is_unfolded = not @is_unfolded}
    >
      if @is_unfolded { "Show fewer" } else { "Show all {@tiles.size} households" }
    </button>
  </div>
}
