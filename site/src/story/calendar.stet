// What the family would do in the garden if nothing ever went missing.
import ./activities { Activity }
import ./things { Spot }

// Each row has the pond, the roses, the lawn and the patio.
table bookings(day: Int) -> List<Activity?> {
  1     => [:fishing, :marrow, none, :nap]
  2..=7 => [none, :digging, :cricket, none]
  8     => [none, :digging, :yoga, :band]
  9     => [:fishing, :marrow, :cricket, none]
  10    => [:fishing, none, :washing, :barbecue]
  11    => [none, :inspection, :washing, :tea]
  12    => [:fishing, :bonfire, :yoga, none]
  13    => [:nap, :digging, none, :barbecue]
  14    => [none, :marrow, :cricket, :yoga]
  15    => [:digging, :inspection, :washing, :tea]
  16    => [none, :bonfire, :yoga, :tea]
  17    => [:fishing, :nap, :washing, :barbecue]
  18    => [:digging, :inspection, :cricket, :band]
  19    => [:nap, :marrow, :cricket, :tea]
  20    => [:fishing, :bonfire, :band, :washing]
  21    => [:yoga, :marrow, :inspection, :nap]
  22    => [:bonfire, :inspection, :cricket, :barbecue]
  23    => [:fishing, :digging, :washing, :band]
  24    => [:fishing, :marrow, :yoga, :nap]
  25    => [:inspection, :tea, :cricket, :barbecue]
  26    => [:digging, :marrow, :band, :washing]
  27    => [:yoga, :bonfire, :inspection, :barbecue]
  28    => [:nap, :digging, :cricket, :tea]
  29    => [:photo, :toast, :vows, :buffet]
  30    => [:inspection, :bonfire, :tent, :washing]
  31    => [:nap, :marrow, :tent, :yoga]
  32    => [:digging, :inspection, :tent, :bonfire]
  33    => [:yoga, :marrow, :tent, :band]
  34    => [:nap, :inspection, :tent, :tea]
  35    => [:digging, :bonfire, :tent, :washing]
  36    => [:inspection, :digging, :tent, :nap]
  else  => [none, none, none, none]
}

pub fn booking(day: Int, spot: Spot) -> Activity? { bookings(day)[Int(spot)] }
