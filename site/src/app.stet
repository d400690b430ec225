import widgets/toasts
import widgets/tooltips
import ./chart { Chart }
import ./help { Help }
import ./hopscotch { Hopscotch }
import ./keys
import ./maker { MakeYourOwn }
import ./play
import ./stage { Stage }
import ./tricks { Advice, Tricks }
import ./wishes { Wishes }

view Page() {
  <div class="page" on.keydown={keys.press_on_page(event)}>
    <header class="masthead" id="top">
      <h1>"The Smallest Child Counts"</h1><Hopscotch/><MakeYourOwn/><Help/>
    </header>
    if play.is_from_broken_link {
      <p class="alert warning" role="alert">"That link doesn’t lead to a puzzle."</p>
    }
    <main key={play.level.key()}>
      <hgroup class="story"><h2>{play.level.title}</h2><p>{play.level.story}</p></hgroup>
      <div class="playground"><Stage/><Wishes/></div>
      <div class="desk">
        <div class="dock"><Tricks/><Advice/></div>
        <Chart/>
      </div>
    </main>
    <toasts.ToastList/>
    <tooltips.Tooltips/>
  </div>
}
