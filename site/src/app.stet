import browser
import widgets/toasts
import widgets/tooltips
import ./chart { Chart }
import ./help { Help }
import ./hopscotch { Hopscotch }
import ./keys
import ./layout
import ./maker { MakeYourOwn }
import ./play
import ./sharing { CopyLink }
import ./stage { Stage }
import ./tricks { Advice, Tricks }
import ./wishes { Wishes }

view Page() {
  <div class="page" class.high-dock={layout.is_dock_high} on.keydown={keys.press_on_page(event)}>
    <header class="masthead" id="top">
      <h1>"The Smallest Child Counts"</h1><Hopscotch/><MakeYourOwn/><Help/>
    </header>
    if play.is_from_broken_link {
      <p class="alert warning" role="alert">"That link doesn’t lead to a puzzle."</p>
    }
    <main key={play.level.id}>
      <div class="story">
        <hgroup><h2 dir="auto">{play.level.title}</h2><p>{play.level.story}</p></hgroup>
        if play.level.id is :own(_) { <CopyLink/> }
      </div>
      <div class="playground"><Stage/><Wishes/></div>
      <div class="desk">
        <div class="dock" on.mount={await layout.follow_dock(element)}><Tricks/><Advice/></div>
        <Chart/>
      </div>
    </main>
    <toasts.ToastList/>
    <tooltips.Tooltips/>
  </div>
}
