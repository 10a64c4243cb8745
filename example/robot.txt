joint shoulder
  encoder 1000 ticks/turn
  counter 0..4095
  gear 12:60
  belt 20:40
  top_speed 90 deg/s
  slack 0.18 deg
  home -10 deg moving backward

joint lift
  encoder 48 ticks/turn
  counter -128..127
  screw 2 mm
  top_speed 300 motor_rpm
