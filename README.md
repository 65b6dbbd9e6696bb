# Field Watering Advice
An HTTP service that says which fields need water, how much and how soon. SPEC.md describes it.
