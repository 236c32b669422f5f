# Notes

## Open questions
- SPEC.md doesn't say what a gauge's column is. Here the ground is 16 plots, each has a gauge, and a gauge's column is its plot's whole width.
- SPEC.md sets no goal beyond giving gardens a drink. Here each day has three gardens, and its score is how many got enough rain.

## Rules that must always hold
1. Air rises or sinks only by comparison with the air around it. Lighter air goes up, heavier air goes down, and air that matches its neighbors stays put, however hot they all are.
2. Cloud forms only where the air holds more moisture than its temperature allows.
3. Each gauge shows exactly the number of drops that landed in its column.
4. Rain isn't made from nothing. The wind only moves water, and every drop is water that a cloud gave up.
5. My ground decides the weather. The lid stops the puffs over untouched ground, and well-prepared ground builds a storm whose outflow starts others.
6. Nothing that I do to the ground, at any time of day, breaks the sky.
