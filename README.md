# Rocket cluster staging check

An HTTP service for a hobby rocketry club's launch. It checks motor clusters and staging, and keeps the flight cards.
