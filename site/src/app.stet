import ./drawing/cloth { Paints }
import ./drawing/top { QuiltTop }
import ./rules/plan
import ./rules/sample

view Page() {
  live quilt = sample.sample()

  <main>
    <Paints fabrics={@quilt.fabrics}/>
    <QuiltTop quilt={@quilt} plan={plan.plan(@quilt)}/>
  </main>
}
