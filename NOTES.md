# Notes

## Open questions
- **Are a stuck sensor's first readings distrusted too?** Here they aren't. A reading is judged only against the trusted readings before it. If later ones could condemn it, a distrusted reading would change the advice, which rule 2 forbids.
- **May agronomists see growers' fields?** Here they may not.
- **Do growers share pumps?** Here a pump belongs to one grower, whose fields share its hours.
- **Who may join?** Here anyone who can reach the service may join as a grower.

## Rules that must always hold
1. Every day of my field's water account balances exactly, in tenths of a millimeter, with the sensors' correction on a line of its own. Each day opens with what the day before closed with.
2. A distrusted reading never affects my advice: I'm told just what I'd be told if it had never been sent.
3. I'm never told to put on more water than the soil has room for.
4. I'm never told to run a pump for longer than it's available on a day, counting all of its fields and what it has already run.
5. A field that needs water isn't passed over while its pump has time, or for a field that's less urgent.
6. Nobody else sees or changes my farm, and only agronomists change the soils, crops and sensor rules.
