# files: legacy/membership_roll.py
