// Each household's harvest in the open year, against its agreed share.
import ../desk
import ../rules/shares
import ../words

pub view Harvests() {
  <ul class="harvests" aria-label="Each household's harvest and share">
    for id, household in desk.village.households key id {
      harvest = shares.harvest(desk.village, id, desk.year)
      <li class.short={harvest < household.share}>
        <strong>{household.name}</strong>
        <span>"{words.number(harvest)} ha, share {words.number(household.share)}"</span>
        <progress
          aria-hidden="true"
          value={min(harvest, household.share)}
          max={household.share}
        ></progress>
      </li>
    }
  </ul>
}
