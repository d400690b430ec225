import widgets/toasts
import widgets/tooltips
import ./chart { Chart }
import ./hopscotch { Hopscotch }
import ./play
import ./stage { Stage }
import ./tricks { Advice, Tricks }
import ./wishes { Wishes }

view Page() {
  <div class="page">
    <header class="masthead"><h1>"The Smallest Child Counts"</h1><Hopscotch/></header>
    <main key={play.level.key()}>
      <hgroup class="story"><h2>{play.level.title}</h2><p>{play.level.story}</p></hgroup>
      <div class="playground"><Stage/><Wishes/></div>
      <div class="desk">
        <div class="dock"><Tricks/><Advice/></div>
        <Chart/>
      </div>
    </main>
    <toasts.ToastList/>
    <tooltips.Tooltips/>
  </div>
}
