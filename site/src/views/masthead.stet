import widgets/tabs

import ../desk { Screen }
import ../rules/mornings { week }

pub view Masthead() {
  <header class="masthead dark">
    <h1><img src="/icon.svg" alt=""/>"Hold the Vans"</h1>
    <div class="mornings" role="group" aria-label="Morning">
      for index, morning in week key index {
        <button
          class="plain"
          aria-label="{morning.weekday}: {morning.title}"
          aria-pressed={desk.screen == :replay and index == desk.weekday}
          on.click={desk.choose_morning(index)}
        >
          <small>{morning.weekday}</small>
          {morning.title}
        </button>
      }
    </div>
    <tabs.Tabs
      id="screens"
      class="screens"
      aria-label="Screens"
      items={Screen.all}
      selected={desk.screen}
      on.select={desk.show(value)}
    >
      view label(screen) { {screen.label} }
    </tabs.Tabs>
  </header>
}
