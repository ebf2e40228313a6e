.tray { display: grid; gap: 0.6rem }
.letters, .drawings { --unit: 100%; display: grid; gap: 4px }
.letters { grid-template-columns: repeat(26, minmax(0, 1fr)) }
.drawings { --unit: 52px; grid-template-columns: repeat(16, minmax(0, 1fr)) }

.stock {
  display: flex;
  flex-direction: column;
  align-items: center;
  justify-content: start;
  gap: 2px;
  min-height: 0;
  padding: 0;
  border-radius: 8px;
  cursor: pointer;
  transition: translate 0.1s, opacity 0.2s;
}

.stock:hover { translate: 0 -3px }
.unaffordable .stock { opacity: 0.6 }
.names { display: grid; font-size: 0.7rem; font-weight: 700; line-height: 1.15; text-align: center }

@media (height < 740px) {
  .tray { gap: 0.4rem }
  .drawings { --unit: 44px }
}

@media (width < 900px) {
  .letters { grid-template-columns: repeat(13, minmax(0, 1fr)) }
  .drawings { grid-template-columns: repeat(8, minmax(0, 1fr)) }
}

@media (width < 560px) {
  .tray { gap: 0.4rem }
  .letters { grid-template-columns: repeat(9, minmax(0, 1fr)) }
  .names { font-size: 0.62rem }
}
