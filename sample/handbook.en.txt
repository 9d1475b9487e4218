# Using the press

Read this chapter before your first shift. Wait until the rollers have stopped
turning before you open the cover, and never reach inside while the lamp is lit.
Wear gloves.

# If someone is hurt

Press the red button marked "Stop". Then call Dr. Roy on extension 214. The first
aid kit hangs by the door. It is checked every Monday. Report every accident to
your supervisor the same day, however small it seems.
