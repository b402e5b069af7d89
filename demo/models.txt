# A model's name, a colon, and its features. PROCESSOR.md lists the features.
mini-600:
home-1500:   mul battery
home-1500b:  mul div battery fan
solar-3000:  mul div crc battery solar fan wifi
site-8000:   mul div crc battery generator fan rs485
