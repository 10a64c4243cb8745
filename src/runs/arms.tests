// The arms that the runs in this folder share.

// A tick is a degree. It has no slack, and its switch is a point.
pub const plain_arm = """
  joint arm
    encoder 360 ticks/turn
    counter 0..255
    top_speed 60 deg/s
  """

pub const point_arm: Text = "{plain_arm}\nslack 2 deg\nhome 0 deg moving backward"

pub const wide_arm: Text = "{point_arm}\nswitch 10 deg"
