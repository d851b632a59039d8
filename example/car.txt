mass 250                  # kg, with the driver
drag_area 0.1             # m²
rolling_resistance 0.005
motor_efficiency 95       # %
regen_efficiency 60       # %
electronics 20            # W
panel_area 4              # m²
panel_efficiency 24       # %
battery 3000              # Wh
reserve 300               # Wh
