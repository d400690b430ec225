import ./chart { Chart }
import ./play

view Page() {
  <div class="page">
    <header class="masthead"><h1>"The Smallest Child Counts"</h1></header>
    <main>
      <hgroup class="story"><h2>{play.level.title}</h2><p>{play.level.story}</p></hgroup>
      <div class="desk"><Chart/></div>
    </main>
  </div>
}
