// The screen where blocks are placed and turned.
import ./basket { Basket }
import ./checks { Flags, RuleSwitches }
import ./tools { Tools }
import ./wall { Wall }

var shows_names = true

pub view Arrange() {
  <div class="arrange">
    <Basket/>
    <section class="middle" aria-label="Design wall">
      <Tools/>
      <Wall shows_names={@shows_names}/>
    </section>
    <aside class="side">
      <Flags/>
      <RuleSwitches/>
    </aside>
  </div>
}
