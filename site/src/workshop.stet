// What the player is working on.
import ./rules/orders { Order }

pub var order = Order.milk

pub live house = @order.house()

pub fn open_order(chosen: Order) { @order = chosen }
