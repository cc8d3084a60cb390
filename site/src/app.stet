import icons { Icon }
import site
import uploads
import widgets/menus
import widgets/toasts
import widgets/tooltips
import ./examples/examples { Example }
import ./session
import ./views/best_efforts { BestEfforts }
import ./views/chart { Chart }
import ./views/editor
import ./views/intervals { Intervals }
import ./views/keys
import ./views/summary { Summary }

// A returning coach would see the example flash by if the first screen came as HTML.
const config = site.Config { base: "./", render: :in_browser }

view Page() {
  <div class="app" on.keydown={keys.press(event)}>
    <TopBar/>
    <uploads.DropZone on.files={for file in value { editor.open_file(file) }}>
      <main>
        <Summary/>
        <Chart/>
        <BestEfforts/>
        <Intervals/>
      </main>
    </uploads.DropZone>
    <editor.Editor/>
    <toasts.ToastList/>
    <tooltips.Tooltips/>
  </div>
}

view TopBar() {
  <header class="top-bar">
    <span class="wordmark"><Icon name={icons.activity}/>"Workout as Performed"</span>
    <keys.HelpButton/>
    <menus.Menu class="ghost">
      view label() { "Examples" <Icon name={icons.chevron_down}/> }
      if session.has_saved {
        <menus.RadioItem
          checked={session.example is none}
          on.click={if not session.open_saved() { editor.open_to_mend(session.saved) }}
        >
          "Your last workout"
        </menus.RadioItem>
      }
      for example in Example.all {
        <menus.RadioItem
          checked={session.example == example}
          on.click={session.open_example(example)}
        >
          {example.title}
        </menus.RadioItem>
      }
    </menus.Menu>
    <button class="primary" on.click={editor.open()}>
      <Icon name={icons.clipboard_paste}/>"Paste plan and ride"
    </button>
  </header>
}
