// The note under Figure 2, about the coat that's pointed at.
import icons { Icon }
import ./reading
import ./story { Credit }
import ./timeline

pub view CoatCard() {
  told = reading.told else return

  <section aria-label="About the coat" tabindex="-1">
    <header>
      <h2 id="coat">"The coat of year {told.year}"</h2>
      <button
        aria-label="Older coat"
        disabled={reading.older is none}
        on.click={reading.choose(reading.older)}
      >
        <Icon name={icons.arrow_down}/>
      </button>
      <button
        aria-label="Newer coat"
        disabled={reading.newer is none}
        on.click={reading.choose(reading.newer)}
      >
        <Icon name={icons.arrow_up}/>
      </button>
    </header>
    <div aria-live="polite">
      <p>
        <span id="measure">{told.measure}</span>
        if reading.stop_when_new is some(stop) {
          " "
          <button class="link" on.click={timeline.jump_to(stop)}>"See it new"</button>
        }
      </p>
      <p id="mason"><CreditLine credit={told.mason}/></p>
      <p id="child"><CreditLine credit={told.child}/></p>
      if reading.has_earned_handprint {
        <p id="visitor"><b>"You"</b>" called the town to this wall, and lent a hand."</p>
      }
    </div>
  </section>
}

view CreditLine(credit: Credit) {
  <b>{credit.name}</b>
  {credit.deed}
  if credit.thread is some(thread) {
    " {thread.words}"
    if thread.year is some(year) {
      " "
      <button class="link" on.click={reading.choose(year)}>"the coat of year {year}."</button>
    }
  }
}
