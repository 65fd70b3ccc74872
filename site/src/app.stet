// A haircutting drill. Its rules are in rules/, its drawings in picture/ and its screens in
// screens/.
import widgets/dialog
import widgets/tabs
import ./saved
import ./screens/double_press { Shield }
import ./screens/drill { Drill }
import ./screens/free_cut { FreeCutScreen }
import ./screens/progress { AngleStrip, Progress }

// No handler starts the course over unless the apprentice has just said yes.
claim before saved.start_over() { dialog.confirm returned true }

table Screen | title: Str {
  drill      | "Drill"
  free_cut   | "Free cut"
  progress   | "Progress"
}

var screen = Screen.drill

view Page() {
  <div class="salon">
    <header>
      <h1>"Where the Hair Will Fall"</h1>
      <AngleStrip/>
      <tabs.Tabs
        id="screens"
        aria-label="Screens"
        items={Screen.all}
        selected={@screen}
        on.select={@screen = value}
      >
        view label(tab) { {tab.title} }
      </tabs.Tabs>
    </header>
    <main>
      <tabs.Panel id="screens">
        match @screen {
          :drill => <Drill/>
          :free_cut => <FreeCutScreen/>
          :progress => <Progress/>
        }
      </tabs.Panel>
    </main>
    <Shield/>
  </div>
}
