# lags
A multiple-tau correlator. It measures how a stream echoes itself or another, across short and very long delays, in logarithmic memory.
