import widgets/toasts
import widgets/tooltips
import ./chart { Chart }
import ./help { Help }
import ./hopscotch { Hopscotch }
import ./keys
import ./layout { Dock }
import ./maker { MakeYourOwn }
import ./play
import ./sharing { CopyLink }
import ./stage { Stage }
import ./tricks { Advice, Tricks }
import ./wishes { Wishes }

view Page() {
  <div class="page" on.keydown={keys.press_on_page(event)}>
    <header class="masthead" id="top">
      <h1>"The Smallest Child Counts"</h1><Hopscotch/><MakeYourOwn/><Help/>
    </header>
    if play.is_from_broken_link {
      <p class="alert warning" role="alert">"That link doesn’t lead to a puzzle."</p>
    }
    <main key={play.level.key()}>
      <div class="story">
        <hgroup><h2 dir="auto">{play.level.title}</h2><p>{play.level.story}</p></hgroup>
        if play.level.id is :own(_) { <CopyLink/> }
      </div>
      <div class="playground"><Stage/><Wishes/></div>
      <div class="desk">
        <Dock class="dock"><Tricks/><Advice/></Dock>
        <Chart/>
      </div>
    </main>
    <toasts.ToastList/>
    <tooltips.Tooltips/>
  </div>
}
