# pulsecode
Works out an unknown wireless soil probe's pulse code from its on and off durations.
