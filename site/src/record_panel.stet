// The forester's record, which lies over the picture while the forest runs on.
import ./panels { Figure }
import ./record { Counts }

// It takes the focus so that the keys can scroll it in a low window.
pub view RecordPanel(counts: Counts) {
  <section class="panel record" aria-labelledby="record-title" tabindex="0">
    <h2 id="record-title">"Forester's record"</h2>
    <section class="trees">
      <h3>"Trees"</h3>
      <dl>
        <Figure label="Alive at the start" amount={counts.alive_at_start}/>
        <Figure label="Planted" amount={counts.planted}/>
        <Figure label="Self-seeded" amount={counts.seeded}/>
        <Figure label="Killed by beetles" amount={counts.overcome} class="fates"/>
        <Figure label="Felled" amount={counts.felled}/>
        <Figure label="Alive now" amount={counts.alive}/>
      </dl>
    </section>
    <section class="young">
      <h3>"Young"</h3>
      <dl>
        <Figure label="Growing at the start" amount={counts.growing_at_start}/>
        <Figure label="Eggs laid" amount={counts.laid}/>
        <Figure label="Flown" amount={counts.flown} class="fates"/>
        <Figure label="Starved" amount={counts.starved}/>
        <Figure label="Killed by stripping" amount={counts.killed}/>
        <Figure label="Lost with a rotten log" amount={counts.lost}/>
        <Figure label="Growing now" amount={counts.growing}/>
      </dl>
    </section>
  </section>
}
