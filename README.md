# One Year Many Tariffs

A TCP server that prices a year of a household's half-hourly electricity readings under many plans.
