import ./session
import ./views/chart { Chart }

view Page() {
  <main>
    <Chart drawing={session.picture} label="The chart"/>
  </main>
}
