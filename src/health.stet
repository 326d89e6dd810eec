// What /healthz says.
