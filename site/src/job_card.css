.timing { display: grid; gap: 0.3rem; margin: 0 }
.timing p {
  display: flex;
  flex-wrap: wrap;
  align-items: center;
  justify-content: space-between;
  margin: 0;
  font-size: 0.8125rem;
}
progress { width: 100%; height: 0.3rem }
