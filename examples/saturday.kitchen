# The church hall, on Saturdays
opens: 8:30
van: 11:30
cooks: Ana, Ben
tools: 1 oven, 4 burners, 1 blender
racks: 2
preheat: 15 minutes
