// A board on which a village plans which fields are sown, resting and grazed in each coming year.
import icons { Icon }
import router
import widgets/dialog
import widgets/shortcuts
import widgets/toasts
import widgets/tooltips
import ./as_seen
import ./desk
import ./example
import ./rescue
import ./rules/village { Village }
import ./views/board
import ./views/keeping { NewVillageButton, UnreadableWarning }
import ./views/layout_map
import ./views/overview { Overview }
import ./views/parts_form { PartsDialog }
import ./views/plan { Plan }
import ./views/plot_menu { PlotMenu }
import ./views/register { Register }
import ./views/span
import ./views/year_map

// A suggestion or a draft reaches the saved village only by way of `as_seen.agree`, which checks
// it. The other ways in are the secretary's own: a drag, a plot's menu, its form for parts, the
// Village screen, and Undo.
claim never uses Storage.set except [desk.change, desk.undo, desk.redo, rescue.forget]

// Only what's done at once may skip the check that it's still the village that she was asked about.
claim never uses desk.change except [
  as_seen.change,
  desk.set_season,
  layout_map.move,
  span.add_year,
]

claim never uses as_seen.change except [
  as_seen.agree,
  parts_form.store,
  as_seen.replace_village,
  Register,
]

claim never uses rescue.forget except [as_seen.replace_village]
claim never uses desk.set_season except [board.drop, plot_menu.Choices]
claim never uses as_seen.replace_village except [keeping.ask_to_open, keeping.NewVillageForm]

// The Village screen can change the village directly, so only the Plan screen works out exchanges.
claim never uses Village.set_season except [
  Plan,
  year_map.shown,
  desk.set_season,
  parts_form.store,
  example.village,
]

table Screen | label: Str {
  plan       | "Plan"
  years      | "All years"
  village    | "Village"
}

live screen = Screen.from_name(router.query("screen") else "") else :plan

type Command = undo | redo

view Page() {
  var keys = shortcuts.Listener()
  live commands = [
    shortcuts.Command { id: Command.undo, label: "Undo", keys: "mod+z" },
    shortcuts.Command { id: Command.redo, label: "Redo", keys: "mod+shift+z" },
  ]

  <div
    class="shell"
    on.keydown={match @keys.press(event, @commands) {
      some(:undo) => desk.undo()
      some(:redo) => desk.redo()
      none => {}
    }}
  >
    <header>
      <Brand/>
      <nav>
        for screen in Screen.all {
          <a href="?screen={screen.name}" aria-current={if screen == @screen { "page" }}>
            {screen.label}
          </a>
        }
      </nav>
      <Tools/>
    </header>
    <main>
      if rescue.is_needed { <UnreadableWarning/> }
      match @screen {
        :plan => <Plan/>
        :years => <Overview/>
        :village => <Register/>
      }
    </main>
    <PlotMenu/>
    <PartsDialog/>
    <dialog.ConfirmDialog/>
    <toasts.ToastList/>
    <tooltips.Tooltips/>
  </div>
}

view Brand() {
  <div class="brand">
    <img src="/icon.svg" alt=""/>
    <h1>
      {desk.village.name}
      <small>
        if desk.is_example { "An example" } else { "Village plan" }
        <span class="subject">" · Quinoa field rotation"</span>
      </small>
    </h1>
  </div>
}

view Tools() {
  <div class="row tools">
    if desk.is_example { <NewVillageButton label="Start your own"/> }
    <button
      class="ghost icon"
      aria-label="Undo"
      data-tip="Undo"
      disabled={not desk.can_undo}
      on.click={desk.undo()}
    >
      <Icon name={icons.undo_2}/>
    </button>
    <button
      class="ghost icon"
      aria-label="Redo"
      data-tip="Redo"
      disabled={not desk.can_redo}
      on.click={desk.redo()}
    >
      <Icon name={icons.redo_2}/>
    </button>
  </div>
}
