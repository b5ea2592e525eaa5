import widgets/dialog
import widgets/tabs
import widgets/tooltips
import ./day_work
import ./inspection
import ./keyboard
import ./paint/color { color_of_shade }
import ./rules/orders { Order }
import ./views/bolt_table { BoltTable }
import ./views/controls { Controls }
import ./views/day_card { DayCard }
import ./views/daybook { Daybook }
import ./views/dye_house { DyeHouse }
import ./views/help { Help }
import ./views/journey { Journey }
import ./views/order_card { OrderCard }
import ./views/report { Report }
import ./views/seals { Seals }
import ./views/stores { Stores }
import ./views/swatch { Swatch }
import ./views/toolbar { Toolbar }
import ./views/trace_notes { TraceNotes }
import ./views/work_switch { WorkSwitch }
import ./workshop

view Page() {
  <main class="dark" on.keydown={keyboard.press_key(event)}>
    <header>
      <h1>"Threading the Woad Mill"</h1>
      <OrderTabs/>
      <Help/>
    </header>
    <tabs.Panel id="orders" class="workshop">
      <div class="floor">
        <Toolbar/>
        <DyeHouse/>
        <Journey/>
        <BoltTable/>
      </div>
      <div class="desk">
        <WorkSwitch/>
        if day_work.day is some(day) {
          <DayCard day={day}/>
        } else {
          <OrderCard order={workshop.order} findings={inspection.findings}/>
        }
        <Controls/>
        if day_work.day is some(day) { <Stores day={day}/> }
        if inspection.bolt is some(bolt) and inspection.findings is some(findings) {
          <Report terms={inspection.terms} bolt={bolt.mill} findings={findings}/>
          <TraceNotes bolt={bolt.mill}/>
        }
      </div>
      <Daybook/>
    </tabs.Panel>
    <tooltips.Tooltips/>
    <dialog.ConfirmDialog/>
  </main>
}

view OrderTabs() {
  <tabs.Tabs
    id="orders"
    aria-label="Orders"
    items={Order.all}
    selected={workshop.order}
    on.select={workshop.open_order(value)}
  >
    view label(order) {
      <Swatch color={color_of_shade(order.shade)}/>
      <span class="order-name">
        {order.title}
        if workshop.best_sale(order) is some(count) { <Seals count={count}/> }
      </span>
    }
  </tabs.Tabs>
}
