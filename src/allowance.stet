// Each operator's daily allowance.
