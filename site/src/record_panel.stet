// The forester's record, which lies over the picture while the forest runs on.
import ./chart { Chart, Line, height }
import ./panels { Figure }
import ./record { Counts, span }

// It takes the focus so that the keys can scroll it in a low window.
pub view RecordPanel(counts: Counts, chart: Chart) {
  <section class="panel record" aria-labelledby="record-title" tabindex="0">
    <h2 id="record-title">"Forester's record"</h2>
    <section class="trees">
      <h3>"Trees"</h3>
      <dl>
        <Figure label="Alive at the start" amount={counts.alive_at_start}/>
        <Figure label="Planted" amount={counts.planted}/>
        <Figure label="Self-seeded" amount={counts.seeded}/>
        <Figure label="Killed by beetles" amount={counts.overcome} class="fates"/>
        <Figure label="Felled" amount={counts.felled}/>
        <Figure label="Alive now" amount={counts.alive}/>
      </dl>
    </section>
    <section class="young">
      <h3>"Young"</h3>
      <dl>
        <Figure label="Growing at the start" amount={counts.growing_at_start}/>
        <Figure label="Eggs laid" amount={counts.laid}/>
        <Figure label="Flown" amount={counts.flown} class="fates"/>
        <Figure label="Starved" amount={counts.starved}/>
        <Figure label="Killed by stripping" amount={counts.killed}/>
        <Figure label="Lost with a rotten log" amount={counts.lost}/>
        <Figure label="Growing now" amount={counts.growing}/>
      </dl>
    </section>
    <Plot chart={chart}/>
  </section>
}

// The trees' scale is at the left, and the beetles' is at the right.
view Plot(chart: Chart) {
  <figure class="chart">
    <figcaption>
      <span class="tree-line">"Living trees"</span>
      <span class="beetle-line">"Beetles in the open"</span>
    </figcaption>
    <Scale line={chart.trees} class="scale tree-line"/>
    <svg
      viewBox="{chart.left} 0 {span} {height}"
      preserveAspectRatio="none"
      role="img"
      aria-label="Living trees and beetles in the open, over the last ten minutes"
    >
      for k, drought in chart.droughts key k {
        <rect x={drought.from} width={drought.to - drought.from} height={height}/>
      }
      <g class="beetle-line"><Trace line={chart.beetles}/></g>
      <g class="tree-line"><Trace line={chart.trees}/></g>
      for k, mark in chart.marks key k { <path class="dot mark" d="M{mark.x} {mark.y}h0"/> }
    </svg>
    <Scale line={chart.beetles} class="scale beetle-line"/>
    <p class="times"><span>"10 min ago"</span><span>"5 min ago"</span><span>"now"</span></p>
    <p class="key">
      <span class="drought">"Drought"</span>
      <span class="stripping">{chart.marks.size.with_noun("stripping", "strippings")}</span>
    </p>
  </figure>
}

view Scale(line: Line, ...p) {
  <p ...>
    for amount in [line.top, line.top / 2, 0] { <span>{amount.with_commas()}</span> }
  </p>
}

// It ends in a dot, which is all that there is to see until some time has passed.
view Trace(line: Line) {
  <polyline points={line.points.map(point => "{point.x},{point.y}").join(" ")}/>
  if line.points.last() is some(now) { <path class="dot" d="M{now.x} {now.y}h0"/> }
}
