// A condenser's first screen, which says what to plug now and what can wait.
import ../../src/condensers
import ./condenser_frame { CondenserFrame }
import ./layout { Shell }

view PlanScreen(id: Text) at "/condensers/{id}" in Shell {
  live heading = await Server.condensers.heading(id)

  <CondenserFrame heading={@heading} current={:plan}>
    <p class="empty">"The firm hasn't entered any readings yet."</p>
  </CondenserFrame>
}
