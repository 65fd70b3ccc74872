// A haircutting drill. Its rules are in rules/, its drawings in picture/ and its screens in
// screens/.
import widgets/tabs
import ./screens/drill { Drill }
import ./screens/progress { AngleStrip, Progress }
import ./screens/studio { Studio }

table Screen | title: Str {
  drill      | "Drill"
  studio     | "Free cut"
  progress   | "Progress"
}

var screen = Screen.drill

view Page() {
  <div class="salon">
    <header>
      <h1>"Where the Hair Will Fall"</h1>
      <AngleStrip/>
      <tabs.Tabs
        id="screens"
        aria-label="Screens"
        items={Screen.all}
        selected={@screen}
        on.select={@screen = value}
      >
        view label(tab) { {tab.title} }
      </tabs.Tabs>
    </header>
    <main>
      <tabs.Panel id="screens">
        match @screen {
          :drill => <Drill/>
          :studio => <Studio/>
          :progress => <Progress/>
        }
      </tabs.Panel>
    </main>
  </div>
}
