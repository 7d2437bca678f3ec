"""Turns Python source into the simple steps that python.stet declares."""
