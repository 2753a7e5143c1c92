# weather

A Stet package that generates endless, believable daily weather from monthly summaries.
