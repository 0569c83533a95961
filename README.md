# Funding call eligibility broker

A TCP server that sends each funding call only to the researchers who may be eligible for it.
