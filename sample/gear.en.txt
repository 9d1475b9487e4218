- Gloves.
- Boots.

Start the press.
